// Checks that with a million pieces, in few specimens or many, neither FORECAST nor RESCUE takes
// longer than the PLAN that packs them. It takes a few minutes, and needs a quiet machine:
//
//     stet build && stet build slow/rescue_times.stet -o tmp/rescue_times
//     (tmp=$PWD/tmp; cd "$(mktemp -d)"; PROGRAM=$tmp/main PORT=9000 $tmp/rescue_times 2>log)
//
// It can fail with a million specimens. That's the known miss beside rule 13 in NOTES.md.
import io
import ../test/largest_rescue { Shape }

fn main() {
  for specimens in [100, 1_000_000] {
    Console.print("{specimens} specimens")
    times = largest_rescue.run(Shape { specimens, name_size: 7 })
    io.rename("data", "data-{specimens}")
    if max(times.forecast, times.rescue) > times.plan { fail SlowerThanPlan { specimens } }
  }

  Console.print("both are quicker than the plan")
}

data SlowerThanPlan { specimens: Int }
