// A member of a package that can't be loaded may hide one of ours that's embedded more deeply. Each
// test compares a file beside that package with one that declares the package's types itself.
import ./imports { Import }
import ../golang { InvalidGo }
import ../main { expect_printed }
import ../samples { on_one_line, source_of }
import ../untangle { untangle }

// Each member allows a rewrite that would be wrong for its namesake in Block.
const ours = `
  type Depth struct{ km int }
  type Count struct{ N int; Ok bool; Items []int; Row [2]int; At Depth }
  func (Count) M() int { return 0 }
  func same[T any](value T) T { return value }
  `

const theirs = `
  type Logical bool
  type Block struct{ N float64; Ok Logical; Items func(func(int) bool); Row []int; At *Depth }
  func (Block) M() float64 { return 0 }
  type Shape interface{ M() float64 }
  `

const bodies: List<Text> = [
  `if s.N < 0 { goto L }; r = 1; L: return`,
  `if s.M() < 0 { goto L }; r = 1; L: return`,
  `if Site.M(s) < 0 { goto L }; r = 1; L: return`,
  `n := -(&s).N; if same(n) < 0 { goto L }; r = 1; L: return`,
  `if global < 0 { goto L }; r = 1; L: return`,
  `if s.Ok { goto L }; if b { goto L }; r = 1; L: return`,
  `for range s.Items { if b { goto L } }; return; L: r++; return`,
  `if s.At.km < 0 { goto L }; L: return`,
  `if r/len(s.Row) < 0 { goto L }; L: return`,
]

// Each embeds a type of the package, whose name follows the $.
table Embedding | field: Str | declaration: Str {
  direct        | `$Block`   | ""
  pointer       | `*$Block`  | ""
  defined       | `Base`     | `type Base $Block`
  alias         | `Base`     | `type Base = $Block`
  methods       | `Base`     | `type Base interface{ $Shape }`
}

// Declares a type that holds a field within this many other structs.
fn nest(name: Str, field: Str, levels: Int) -> Text {
  var text = "type {name}0 struct\{ {field} }\n"
  for level in 1..=levels {
    text.add("type {name}{level} struct\{ {name}{level - 1} }\n")
  }

  text + "type {name} = {name}{levels}\n"
}

fn code_with(declarations: Str, body: Str) -> Text {
  "{ours}\n{declarations}\nfunc f(s Site, b bool) (r int) \{ {body} }"
}

fn printed_function(code: Str) -> Text {
  source = untangle(source_of(code), []).printed.source
  on_one_line((source.cut_text("func f(").1 else panic("it's still there")).lines())
}

test "a function is rebuilt as it would be with the real package, whichever member is meant" {
  set_time_limit(120s)
  (embedding, their_levels, our_levels) = (each(Embedding.all), each(0..3), each(0..3))
  declarations = nest("Theirs", embedding.field, their_levels)
    + nest("Ours", "Count", our_levels)
    + "{embedding.declaration}\ntype Site struct\{ Theirs; Ours }\nvar global = Site\{}.N"
  for body in bodies {
    code = code_with(declarations, body)

    // Go refuses a member that's as deep in both.
    real = printed_function("{theirs}\n{code.replace("$", "")}") catch InvalidGo(invalid) {
      expect their_levels == our_levels and invalid.problems[0].contains("ambiguous")
      continue
    }

    // Where Base has only fields or only methods, there's no knowing that it hides just those.
    is_method = body.contains(".M(")
    if their_levels < our_levels and embedding == (if is_method { :defined } else { :methods }) {
      continue
    }

    expect printed_function(Import.hostless.above(code)) == real
  }
}

test "a member is known if it's as near as the package's can be, or if it isn't exported" {
  (site, member) = each(
    (`type Site struct{ fortran.Block; Count }`, "N"),
    (`type Stats struct{ Depth }; type Site struct{ fortran.Block; Stats }`, "km"),
  )

  body = "if s.{member} < 0 \{ goto L }; r = 1; L: return"
  expect printed_function(Import.hostless.above(code_with(site, body)))
    .contains("if s.{member} >= 0")
}

test "a float of a missing package isn't taken for the integer of ours that it hides" {
  adds_flags = each(false, true)
  types = `type Count struct{ N int }; type Stats struct{ Count }; type Site struct { fortran.Block; Stats }`
  sign = `func Sign(s Site) (r int) { if s.N < 0 { goto L10 }; r = 1; L10: return }`
  after = `func Sign(s Site) (r int) { if !(s.N < 0) { r = 1 }; return }`
  expect_printed(
    Import.hostless.above("{types}; {sign}"),
    Import.hostless.above("{types}; {after}"),
    "1 goto before, 0 after",
    adds_flags,
  )
}
