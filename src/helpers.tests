// What the tests of several modules share.
import big { Integer }
import ./fraction { Fraction }

pub fn ratio(above: Int, below: Int) -> Fraction {
  Fraction(Integer.from_int(above), Integer.from_int(below))
}

// The parts of pdflatex's log that matter here, for a PDF of 8 bytes.
pub const latex_log = """
  This is pdfTeX, Version 3.141592653-2.6-1.40.24 (TeX Live 2022) (preloaded format=pdflatex)
  entering extended mode
  **appendix.tex
  (./appendix.tex (./appendix.aux) )
  Output written on appendix.pdf (2 pages, 8 bytes).
  PDF statistics:
   52 PDF objects out of 1000 (max. 8388607)

  """
