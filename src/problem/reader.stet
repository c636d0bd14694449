// Reads the file in which a user describes the grid and the equations.
part of problem

// An axis as its line gives it. The file's accuracy may only come later.
data DeclaredAxis { name: Text, points: Count, kind: AxisKind, own_accuracy: Count? }

// What has been read so far.
type Draft {
  scope: Scope = Scope {},
  axes: List<DeclaredAxis> = [],
  spacings: List<SpelledSum> = [],
  accuracy: Count? = none,
  parameters: List<Parameter> = [],
  equations: List<Equation> = [],
  conditions: List<Condition> = [],
}
  claim every equation in @equations {
    equation.time_order == 0 or every axis in @axes { has_inner_point(axis.kind, axis.points) }
  }

type Keyword = axis | accuracy | parameter | field

fn expect_word(edit input: Scanner, word: Str) {
  if not input.eat_keyword(word, name_characters) { fail input.error("expected the word {word}") }
}

fn Draft.read_new_name(self, edit input: Scanner) -> Text {
  start = token_start(edit input)
  name = read_name(edit input, "a name")
  if Keyword.from_name(name) is not none { fail input.error_at(start, "{name} is a keyword") }
  if @scope.fields.has(name) or @scope.parameters.has(name) {
    fail input.error_at(start, "{name} is already declared")
  }

  name
}

fn Draft.read_spacing(edit self, edit input: Scanner) -> SpelledSum {
  start = token_start(edit input)
  spacing: SpelledSum = read_whole(edit input, edit @scope).as_factor()
  if @objection_to_spacing(spacing) is some(message) { fail input.error_at(start, message) }
  spacing
}

// Whether only blanks and a comment are left on the line.
fn is_at_line_end(input: Scanner) -> Bool {
  var ahead = input
  ahead.skip_to_token() is none or ahead.text_since(input.offset()).has('\n')
}

// `, accuracy 8`, or nothing. It has to stay on its line, since the next may give the file's.
fn read_own_accuracy(edit input: Scanner) -> Count? {
  if is_at_line_end(input) { return none }
  start = token_start(edit input)
  has_label = input.eat(",") and input.eat_keyword("accuracy", name_characters)
  if not has_label or input.text_since(start).has('\n') or is_at_line_end(input) {
    fail input.error_at(start, "expected the end of the line, or an ending such as: , accuracy 4")
  }

  number_start = token_start(edit input)
  accuracy = read_count(edit input, "the axis's accuracy") catch _ {
    fail input.error_at(number_start, "an accuracy has to be a whole number from 1 to 2^48")
  }

  if is_at_line_end(input) { return accuracy }
  rest_start = token_start(edit input)
  fail input.error_at(rest_start, "an axis has one accuracy, a whole number that ends its line")
}

// x: 101 points, spacing 0.01, fixed, accuracy 4
fn Draft.read_axis(edit self, edit input: Scanner) {
  start = token_start(edit input)
  name = read_name(edit input, "the axis's name")
  if not @equations.is_empty() { fail input.error_at(start, "axes come before the equations") }
  if name == time {
    fail input.error_at(start, "{time} is the time, and can't be an axis")
  }

  if @scope.axes.has(name) { fail input.error_at(start, "there's already an axis {name}") }
  input.expect_token(":")
  points = read_count(edit input, "the number of points")
  expect_word(edit input, "points")
  input.expect_token(",")
  expect_word(edit input, "spacing")
  spacing = @read_spacing(edit input)
  input.expect_token(",")
  kind_start = token_start(edit input)
  word = input.eat_while(name_characters)
  if word == "accuracy" {
    fail input.error_at(kind_start, "an axis's accuracy comes after periodic or fixed")
  }

  kind = AxisKind.from_name(word) else fail input.error_at(kind_start, "expected periodic or fixed")
  @scope.axes.push(name)
  @axes.push(DeclaredAxis { name, points, kind, own_accuracy: read_own_accuracy(edit input) })
  @spacings.push(spacing)
}

fn Draft.read_accuracy(edit self, edit input: Scanner) {
  start = token_start(edit input)
  if @accuracy is not none { fail input.error_at(start, "the accuracy is already given") }
  @accuracy = read_count(edit input, "the order of accuracy")
}

fn Draft.accuracy_along(self, axis: DeclaredAxis) -> Count {
  axis.own_accuracy else @accuracy else panic("it comes before the first equation")
}

// `(r, theta)`, or nothing
fn Draft.read_varying_axes(self, edit input: Scanner) -> List<Size> {
  var axes = List<Size>()
  if not input.eat_token("(") { return axes }
  read_list(edit input, rest => {
    start = token_start(edit rest)
    axis = @scope.axes.find(read_name(edit rest, "an axis"))
      else fail rest.error_at(start, "this isn't a declared axis")
    if axes.has(axis) { fail rest.error_at(start, "this axis is already listed") }
    axes.push(axis)
  })

  input.expect_token(")")
  axes
}

// `kappa`, `n_0(r)` or `c = 3/2`
fn Draft.read_parameter(edit self, edit input: Scanner) {
  name = @read_new_name(edit input)
  if not input.eat_token("=") {
    @parameters.push(Parameter { name, axes: @read_varying_axes(edit input) })
    @scope.parameters[name] = operands.plain(Sum.base(:parameter(name)))
    return
  }

  start = token_start(edit input)
  value = read_whole(edit input, edit @scope)
  if not value.as_terms.sum.derivatives().is_empty() {
    fail input.error_at(start, "a parameter can't depend on a field")
  }

  @scope.parameters[name] = value
}

fn Draft.read_field(edit self, edit input: Scanner) {
  name = @read_new_name(edit input)
  @scope.fields.push(name)
}

fn Draft.read_left_side(self, edit input: Scanner) -> (Text, TimeOrder) {
  start = token_start(edit input)
  if read_derivative(edit input, @scope) is some(parsed) {
    if parsed.in_space.orders.any(order => order > 0) {
      fail input.error_at(start, "the left side has to be a field, or its derivative in time")
    }

    time_order = TimeOrder.of(parsed.time_order)
      else fail input.error_at(start, "write a time derivative above the second as a system")
    return (parsed.in_space.field, time_order)
  }

  name = input.eat_while(name_characters)
  if @scope.fields.has(name) { return (name, 0) }
  fail input.error_at(
    start,
    "expected axis, accuracy, parameter, field, or an equation for a declared field",
  )
}

// A statement's own sums, and then those of the spacings that it's divided by.
fn Draft.sums_for(self, statement: SpelledSum) -> WholeSums {
  var divisors = List<Spelling>()
  for axis, spacing in @spacings {
    if not orders_in(statement.sum, axis).is_empty() { divisors.push(spacing.spelling) }
  }

  WholeSums(statement.spelling, divisors)
}

fn Draft.read_equation(edit self, edit input: Scanner, place: Position) {
  (field, time_order) = @read_left_side(edit input)
  input.expect_token("=")
  right = operands.total(read_sum(edit input, edit @scope)).as_terms
  equation = Equation { field, time_order, right: right.sum, sums: @sums_for(right), place }
  if @objection_to_equation(equation) is some(message) { fail Mistake { place, message } }
  @equations.push(equation)
}

// `r low`
fn Draft.read_edge(self, edit input: Scanner) -> Edge {
  start = token_start(edit input)
  name = read_name(edit input, "an axis")
  axis = @axes.find_where(it => it.name == name)
    else fail input.error_at(start, "{name} isn't a declared axis")
  if @axes[axis].kind == :periodic {
    fail input.error_at(start, "{name} is periodic, so it has no edge for a condition")
  }

  end_start = token_start(edit input)
  end = End.from_name(input.eat_while(name_characters))
    else fail input.error_at(end_start, "expected low or high")
  Edge { axis, end }
}

fn Draft.read_side(edit self, edit input: Scanner) -> Addends {
  read_sum(edit input, edit @scope) catch TimeInSum(it) {
    fail input.error_at(it.start, "a condition can't hold a derivative in time")
  }
}

// edge r high: -chi*dT/dr = h*(T - T_wall)
fn Draft.read_condition(edit self, edit input: Scanner, place: Position) {
  expect_word(edit input, "edge")
  edge = @read_edge(edit input)
  input.expect_token(":")
  left = @read_side(edit input)
  input.expect_token("=")
  right = @read_side(edit input)
  balance = balance_of(edit @scope.sums, left, right) catch e {
    fail Mistake { place, message: e.message }
  }

  first = balance.sum.derivatives().first() else fail Mistake {
    place,
    message: "a condition has to hold a field, with a weight that isn't 0",
  }

  condition = Condition {
    field: first.field,
    edge,
    left: operands.total(left).as_terms.sum,
    right: operands.total(right).as_terms.sum,
    balance: balance.sum,
    sums: @sums_for(balance),
    place,
  }

  if @objection_to_condition(condition) is some(message) { fail Mistake { place, message } }
  @conditions.push(condition)
}

// `edge` isn't a keyword, so it may also be a field that an equation defines.
fn is_at_condition(input: Scanner) -> Bool {
  var ahead = input
  ahead.eat_keyword("edge", name_characters) and not ahead.eat_token("=")
}

fn read_keyword(edit input: Scanner) -> Keyword? {
  for keyword in Keyword.all {
    if input.eat_keyword(keyword.name, name_characters) { return keyword }
  }

  none
}

fn read_list<E>(edit input: Scanner, read_item: fn(edit Scanner) fails E) {
  read_item(edit input)
  while input.eat_token(",") { read_item(edit input) }
}

fn Draft.read_statement(edit self, edit input: Scanner, lines: LineIndex) {
  // Otherwise `2 u` would be read as the end of one equation and the start of another.
  (above, line) = input.text_since(0).cut_last('\n')
  if not (line else above).is_blank() {
    fail input.error("expected the end of the line, or an operator such as *")
  }

  match read_keyword(edit input) {
    some(:axis) => @read_axis(edit input)
    some(:accuracy) => @read_accuracy(edit input)
    some(:parameter) => read_list(edit input, rest => @read_parameter(edit rest))
    some(:field) => read_list(edit input, rest => @read_field(edit rest))
    none => {
      place = lines.position(input.offset())

      // Sums are multiplied in the order of their positions, which no other statement may affect.
      declared = @scope.sums.count()
      if is_at_condition(input) {
        @read_condition(edit input, place)
      } else {
        @read_equation(edit input, place)
      }

      @scope.sums.keep_first(declared)
    }
  }
}

// The scanner only ends a comment at LF, but an editor may start a line after any of these.
const other_line_breaks: List<Text> = [
  "\r\n",
  "\r",
  "\u{b}",
  "\u{c}",
  "\u{85}",
  "\u{2028}",
  "\u{2029}",
]

fn read_file(text: Str) -> Draft {
  var plain: Text = text.trim_prefix("\u{feff}")
  for line_break in other_line_breaks { plain = plain.replace(line_break, "\n") }
  lines = LineIndex(plain)
  var input = scan.new(plain, scan.Comments { line: "#" }), draft = Draft {}
  while input.skip_to_token() is not none {
    draft.read_statement(edit input, lines) catch e {
      match e {
        TooDeep(_) => fail input.error("the parentheses are nested too deeply")
        TimeInSum(it) =>
          fail input.error_at(it.start, "a time derivative can only stand alone, left of the =")
        else => fail e
      }
    }
  }

  if draft.equations.is_empty() { fail input.error("expected at least one equation") }
  draft
}

pub fn parse(text: Str) -> Problem {
  draft = read_file(text) catch ParseError(e) {
    fail Mistake { place: Position { line: e.line, column: e.column }, message: e.message }
  }

  axes = draft.axes.map(it => {
    Axis { name: it.name, points: it.points, kind: it.kind, accuracy: draft.accuracy_along(it) }
  })

  // This waits for the whole file, so that too few points on any line are refused first.
  for it in draft.equations { check_widths(it.place, axes, it.right) }
  for it in draft.conditions { check_widths(it.place, axes, it.balance) }

  Problem {
    axes,
    spacings: draft.spacings,
    parameters: draft.parameters,
    fields: draft.scope.fields,
    equations: draft.equations,
    conditions: draft.conditions,
  }
}
