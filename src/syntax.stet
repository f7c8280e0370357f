// The control flow of a Go function, as a tree. All that isn't control flow stays source text.

// `declared_at` is the offset of a local declaration, and is 0 for a name of the whole package.
pub data Name { text: Text, declared_at: Size }

// What some code has to do with scopes.
pub data Names {
  uses: List<Name> = [],      // This includes what's used inside its function literals.
  declares: List<Name> = [],  // A var that has no other name declares `_`.
  reuses: List<Name> = [],    // `:=` only assigns to these, because its block already has them.
}

// A statement, a test or a header, which is moved and printed whole.
pub data Code {
  text: Text,                  // A function's body appears as its index, between two zero bytes.
  tokens: Text,                // The same, without layout, comments or those indexes.
  variables: List<Size> = [],  // `declared_at`, for each name in `tokens`.
  bodies: List<Size> = [],     // The index of each function whose body is left out.
  names: Names = Names {},
  assigns: Name? = none,  // Its variable, if it's an assignment that would fit in a loop's header.
}

// `i >= n` is read as the negation of `i < n`, so a test has one form however it's spelled.
pub data Test {
  code: Code,
  opposite: Text,
  bool_type: BoolType,
  id: Size = 0,               // Its offset in the source, or 0 if it's a flag.
  is_flag: Bool = false,      // The rewriting added it. Nothing that's read from source is a flag.
  is_harmless: Bool = false,  // It's sure to change nothing, and not to panic.
  uses: List<Use> = [],       // Those in it, if it's harmless.
}

// One of the `total` uses of a local variable or an import, or of a function's mentions of
// something in the package. At least one has to stay. Each such thing has its own number.
pub data Use { of: Size, total: Size }

pub type BoolType =
  | untyped      // A comparison suits any kind of bool.
  | known(Size)  // Each type has its own number, since two may have one name. Go's bool is 0.
  | unknown      // It depends on a package that couldn't be loaded.

pub type Logic = test(Test) | negation(Logic) | both(Logic, Logic) | either(Logic, Logic)

// `written` is the source text, until the condition is changed.
pub data Condition { logic: Logic, written: Text? = none }

// A pinned goto is in a knot or leads into one, and has to be left alone.
pub data Goto { label: Text, is_pinned: Bool = false }

// A break or a continue. `owner` is the id of its loop, switch or select.
pub data Exit { continues: Bool, owner: Size, has_label: Bool = false }

pub data Branch { setup: Code?, condition: Condition }
pub data Loop { setup: Code? = none, condition: Condition? = none, step: Code? = none }

// An iterator is a function that calls the loop's body, and may do more once the loop is left. So
// code can't be moved into that body. A type that isn't known counts as one.
pub data RangeLoop { header: Code, has_iterator: Bool }

pub type ChoiceKind =
  | values
  | constants  // They're distinct integers or strings, so the order of the cases doesn't matter.
  | types
  | select

pub data Choice { kind: ChoiceKind, header: Code }

pub type Kind =
  | action(Code)
  | stop(Code)  // A return or a panic.
  | label(Text)
  | goto(Goto)
  | exit(Exit)
  | fall_through
  | branch(Branch)  // This always has two arms, though the second may be empty.
  | for_loop(Loop)
  | range_loop(RangeLoop)
  | choice(Choice)  // This has an arm for each case.
  | block
  // A loop with several entrances. It has no braces, so its labels can be seen from outside.
  | knot

pub data Statement {
  kind: Kind,
  arms: List<Arm> = [],
  id: Size = 0,  // Its offset in the source, or 0 if it's new and isn't a loop.
  line: Size = 0,
  name: Text? = none,        // The label that it had.
  is_rebuilt: Bool = false,  // Rules only polish what was made from gotos.
  above: List<Text> = [],    // Comments, with "" for a blank line.
  beside: List<Text> = [],   // The comments at the end of its last line.
}

// The statements between two braces, or of one case.
pub data Arm {
  statements: List<Statement> = [],
  values: List<Code> = [],   // What a case matches. The default case has none.
  heading: List<Text> = [],  // The comments above a case.
  closing: List<Text> = [],  // The comments below the last statement.
  // It's an else that has braces of its own, even if it's empty or holds just an if.
  keeps_braces: Bool = false,
}

pub data Function {
  declaration: Size,  // Which of the file's declarations it is, or is in. Names needn't differ.
  text: Text,         // The body and its braces, as in a Code.
  body: Arm,
  identifiers: List<Text>,  // All that are in its signature and its body, even in a literal.
}

// A variable that stands in for the gotos to a label.
pub data Flag { name: Text, label: Text }

// A function's new body, which starts by declaring these flags. `dropped` has the id of each test
// that it lacks, in the order that they went.
pub data Version { body: Arm, flags: List<Flag> = [], dropped: List<Size> = [] }

// A complaint from go/types that may only be due to a package that couldn't be loaded.
pub data Doubt {
  place: Text,
  message: Text,
  may_vary: Bool,  // A faithful rewrite may reword, repeat or add it, as by negating `n == 0`.
}

pub data File {
  code: Code,  // The whole file, without the bodies of its functions.
  functions: List<Function>,
  comments: List<Text>,
  doubts: List<Doubt>,
  redeclared: List<Text>,  // Go's own names, such as `true`, that mean something else here.
}

// Visits this statement and then all that are inside it, in the order of the source.
pub fn Statement.visit(self, visitor: fn(Statement)) {
  visitor(self)
  for arm in @arms {
    for statement in arm.statements { statement.visit(visitor) }
  }
}

pub fn Arm.visit(self, visitor: fn(Statement)) {
  for statement in @statements { statement.visit(visitor) }
}

pub fn Arm.goto_count(self) -> Int {
  var count = 0
  @visit(statement => if statement.kind is :goto(_) { count += 1 })
  count
}

pub fn Arm.all_labels(self) -> List<Text> {
  var labels = List<Text>()
  @visit(statement => if statement.kind is :label(name) { labels.push(name) })
  labels
}

pub fn Arm.falls_through(self) -> Bool { @statements.last()?.kind is some(:fall_through) }

pub fn File.goto_count(self) -> Int { @functions.sum(function => function.body.goto_count()) }

pub fn Statement.label(name: Str) -> Statement { Statement { kind: :label(name) } }

pub fn Statement.goto(label: Str) -> Statement { Statement { kind: :goto(Goto { label }) } }

pub fn Statement.is_loop(self) -> Bool { @kind is :for_loop(_) | :range_loop(_) }

pub fn Statement.has_iterator(self) -> Bool { @kind is :range_loop(range) and range.has_iterator }

pub fn Statement.can_look_into(self) -> Bool { not @arms.is_empty() and @kind is not :knot }

// Its label, if it's a goto that may be rewritten.
pub fn Statement.free_target(self) -> Text? {
  if @kind is :goto(jump) and not jump.is_pinned { jump.label } else { none }
}

// The label of each goto in it that may be rewritten.
pub fn Statement.targets(self) -> List<Text> {
  var labels = List<Text>()
  @visit(statement => if statement.free_target() is some(label) { labels.push(label) })
  labels
}

// Whether it is, or holds, any goto to this label.
pub fn Statement.leads_to(self, label: Str) -> Bool {
  (@kind is :goto(jump) and jump.label == label)
    or @arms.any(arm => arm.statements.any(statement => statement.leads_to(label)))
}

// Changes the labels of gotos, and returns whether there were any to change.
pub fn Arm.retarget(edit self, changes: Map<Text, Text>) -> Bool {
  var is_changed = false
  for edit statement in @statements {
    if edit statement.kind is :goto(jump)
        and not jump.is_pinned
        and changes.get(jump.label) is some(label) {
      jump.label = label
      is_changed = true
    }

    for edit arm in statement.arms {
      if arm.retarget(changes) { is_changed = true }
    }
  }

  is_changed
}

// All of its comments, even those inside it.
pub fn Statement.comments(self) -> List<Text> {
  var lines = List<Text>()
  @visit(statement => {
    lines.append(statement.above + statement.beside)
    for arm in statement.arms { lines.append(arm.heading + arm.closing) }
  })

  lines.filter(line => not line.is_empty())
}

// The labels that a goto can use to reach this statement from its neighbors.
pub fn Statement.labels(self) -> List<Text> {
  match @kind {
    :label(name) => [name]
    :knot => @arms[0].statements.flat_map(statement => statement.labels())
    else => []
  }
}

// Adds statements at the end, below any comments there.
pub fn Arm.add(edit self, take statements: List<Statement>) {
  position = @statements.size
  comments = @closing.take()
  @statements.append(statements)
  @add_comments(position, comments)
}

// Removes a run of statements, and returns them.
pub fn Arm.cut(edit self, from: Int, to: Int) -> List<Statement> {
  rest = @statements.split_off(to)
  run = @statements.split_off(from)
  @statements.append(rest)
  run
}

// Removes a statement, and leaves its comments in its place.
pub fn Arm.remove(edit self, position: Int) {
  statement = @statements.remove(position)
  @add_comments(position, statement.above + statement.beside)
}

// Replaces a statement with what's in its only arm.
pub fn Arm.splice(edit self, position: Int) {
  var statement = @statements.remove(position)
  @add_comments(position, statement.arms[0].closing)
  @statements.replace_range(position, position, statement.arms[0].statements.take())
  @add_comments(position, statement.above + statement.beside)
}

// Puts comments just above a position, which may be the end.
pub fn Arm.add_comments(edit self, position: Int, comments: [Text]) {
  edit lines = if position < @statements.size { @statements[position].above } else { @closing }
  lines.replace_range(0, 0, copy comments)
}

// How many statements there are, counting inner ones, but not labels or gotos.
pub fn size_of(statements: [Statement]) -> Int {
  var size = 0
  for outer in statements {
    outer.visit(statement => if statement.kind is not :label(_) | :goto(_) { size += 1 })
  }

  size
}
