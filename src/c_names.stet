// Gives everything in the statements a name of its own that C allows.
import ./problem { Problem }
import ./time_step { Level }

pub type Helper = power | scaled_product

// A Text is the user's name for a field, a parameter or an axis.
pub type Role =
  | declared(Text)
  | index(Text)
  | rate(Text)
  | level(Text, Level)
  | time_step
  | helper(Helper)

pub type Names { by_role: Map<Role, Text> = Map(), taken: Set<Text> = Set() }

// C's keywords, and the macros that compilers commonly define.
const reserved = """
  alignas alignof asm auto bool break case char const constexpr continue default do double else
  enum extern false float for goto if inline int long nullptr register restrict return short signed
  sizeof static static_assert struct switch thread_local true typedef typeof typeof_unqual union
  unsigned void volatile while
  i386 linux unix
  """

// Adds underscores to a name until it's free.
fn Names.assign(edit self, role: Role, wanted: Str) {
  var name: Text = wanted
  while @taken.has(name) { name += "_" }
  @taken.add(name)
  @by_role[role] = name
}

pub fn Names.new(problem: Problem) -> Names {
  var names = Names { taken: Set.of(reserved.words().map(word => Text(word))) }

  // No argument may hide a function that the statements call. These two keep their names, and an
  // argument gives way.
  names.assign(:helper(:power), "power")
  if not problem.conditions.is_empty() { names.taken.add("set_edges") }

  // The names that C allows go first, so that they stay as the user wrote them.
  declared = problem.names().sorted_by(name => names.taken.has(name))
  for name in declared { names.assign(:declared(name), name) }
  for axis in problem.axes { names.assign(:index(axis.name), "i_{axis.name}") }
  names.assign(:time_step, "dt")
  for equation in problem.evolving() {
    field = equation.field
    names.assign(:rate(field), equation.left().replace("/", "_"))
    names.assign(:level(field, :previous), "{field}_previous")
    names.assign(:level(field, :next), "{field}_next")
    names.by_role[:level(field, :current)] = names.of(:declared(field))
  }

  // This one gives way itself. It came later, and the user's names had to stay as they were.
  names.assign(:helper(:scaled_product), "scaled_product")
  names
}

pub fn Names.of(self, role: Role) -> Text {
  @by_role.get(role) else panic("everything in the problem was given a name")
}
