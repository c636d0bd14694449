% Written by stencilgen. Change the equations, and not this file.
\documentclass[a4paper]{article}
\usepackage{amsmath}
\usepackage[margin=25mm]{geometry}
\setlength{\parindent}{0pt}

% Says where the next formula holds, and stays on its page.
\newcommand{\place}[1]{\par\smallskip\noindent #1\par\nopagebreak}

% Set as running mathematics, so that TeX breaks a long formula at its signs.
\newenvironment{formula}
  {\par\smallskip\raggedright\leftskip=4em \lineskip=6pt \lineskiplimit=6pt
   \noindent\hspace*{-2em}$\displaystyle}
  {$\par\medskip}
