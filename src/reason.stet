// Why a goto remains. survey.stet chooses one reason for each goto, and report.stet words it.
import ./check { Fault }

pub type Reason =
  // It had to be left alone.
  | in_knot
  | enters_knot
  | refused(fault: Fault, had_flags: Bool)  // Its function's rewrite failed the check.
  // Code that can never run is kept, and so keeps it. dead_code.stet finds these.
  | never_runs
  | skips_dead_code
  | held_by_dead_code
  // A rule would have removed it by moving code, and gave up. Work has a note of these.
  | changes_name(Text)        // That name would come to mean something else.
  | jumps_declaration(Text)   // A goto would jump over it, which Go doesn't allow.
  | changes_knot_exit         // A break or a continue in a knot would need a new label.
  // The code on its path can't go in a block. barriers.stet finds these, and held_by_dead_code too.
  | passes_declaration(Text)  // That name would mean something else.
  | passes_knot               // Another goto enters it, and no goto can enter a block.
  | passes_label(Text)        // The same goes for this label, which a goto comes back to or past.
  // No if or loop has the shape of its path.
  | goes_back
  | leaves_loop
  | crosses_another
  | leaves_choice
  // Nothing more is known.
  | tangled
  | fits_no_rule
