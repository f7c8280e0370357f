// Offers every statement of a function to a rule, from the inside out and from the last to the
// first.
import ./context { Context }
import ./outline { Outline }
import ./syntax { Arm }

// A statement's place in its arm.
pub data Site { position: Size, context: read Context, outline: read Outline }

// A rule returns whether it changed the arm, and so does this.
pub fn sweep(edit arm: Arm, context: Context, rule: fn(edit Arm, Site) -> Bool) -> Bool {
  var is_changed = false
  for position in 0..arm.statements.size {
    if not arm.statements[position].can_look_into() { continue }
    inner_context = context.inside(arm, position)
    for edit inner in arm.statements[position].arms {
      if sweep(edit inner, inner_context, rule) { is_changed = true }
    }
  }

  var outline = Outline.of(arm)
  for position in reverse 0..arm.statements.size {
    // A rule may have taken statements from before its own.
    if position < arm.statements.size and rule(edit arm, Site { position, context, outline }) {
      outline = Outline.of(arm)
      is_changed = true
    }
  }

  is_changed
}
