// The command line.
import cli
import ./fit { Allowance, Allowances, Figure }
import ./graded/runs { Terms }
import ./graded/steps { Grade }
import ./units { Unit }

// Chooses the sizes of a sewing pattern that fit the most people. Lengths are whole millimeters.
// TIGHT is how much larger than its size a body may be, and LOOSE is how much smaller.
// With --grade, each size is the one before it plus four steps. A step is whole millimeters, or any
// to let the program choose it. Only the back's may be negative. --grade any leaves all four open.
// With --cm, the file's lengths are centimeters, such as 92, 92.5 or 92,5, and are never rounded.
// Allowances, locks, steps and the report stay in millimeters.
pub data Options {
  // a CSV file with columns bust, waist, hip and back, or - for standard input
  bodies: cli.FileOrDash,
  is_in_centimeters: Bool,  // read the file's lengths as centimeters
  sizes: Budget = 8,  // how many sizes you can draft, locked ones included
  locks: List<Figure>,  // a size that must be kept as it is
  grade: Grade?,  // make a chart with these equal steps between its sizes
  bust: Allowance = Allowance { tight: 20, loose: 40 },  // allowance at the bust
  waist: Allowance = Allowance { tight: 25, loose: 50 },  // allowance at the waist
  hip: Allowance = Allowance { tight: 25, loose: 50 },  // allowance at the hip
  back: Allowance = Allowance { tight: 15, loose: 25 },  // allowance in the back length
} where grade is not none or locks.size <= sizes, "there are more locked sizes than --sizes allows"

pub Options is cli.Cli {
  bodies as "BODIES",
  is_in_centimeters as "--cm",
  sizes as "-n --sizes N",
  locks as "--lock BUST,WAIST,HIP,BACK",
  grade as "--grade BUST,WAIST,HIP,BACK",
  bust as "--bust TIGHT,LOOSE",
  waist as "--waist TIGHT,LOOSE",
  hip as "--hip TIGHT,LOOSE",
  back as "--back TIGHT,LOOSE"
}

pub type Budget = Int where it >= 1, "must be at least 1"

pub fn Options.file_unit(self) -> Unit {
  if @is_in_centimeters { :centimeters } else { :millimeters }
}

pub fn Options.allowances(self) -> Allowances {
  Allowances { bust: @bust, waist: @waist, hip: @hip, back: @back }
}

pub fn Options.terms(self, grade: Grade) -> Terms { Terms { grade, locks: @locks, budget: @sizes } }
