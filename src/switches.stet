// Takes out the branches that are switched off. A switch is a global that's declared as `false`.
import ./names { Names }
import ./points
import ./syntax { Branch, Name, Program, Statement }

// Returns the condition of each branch that it takes out, in source order.
pub fn take_out_branches(edit program: Program, names: Names) -> List<Name> {
  off = staying_off(program, names)
  var taken = List<Name>()
  for edit function in program.functions { take_out_of(edit function.body, off, edit taken) }
  taken
}

fn take_out_of(edit block: [Statement], off: Set<Text>, edit taken: List<Name>) {
  for edit statement in block {
    match edit statement {
      :choose(branches, otherwise) => {
        for edit branch in branches {
          if switched_off_by(branch, off) is some(name) { taken.push(name) }
          take_out_of(edit branch.body, off, edit taken)
        }

        branches.retain(branch => switched_off_by(branch, off) is none)
        take_out_of(edit otherwise, off, edit taken)
      }
      :repeat_while(branch) => take_out_of(edit branch.body, off, edit taken)
      :repeat_forever(body) => take_out_of(edit body, off, edit taken)
      else => {}
    }
  }
}

fn switched_off_by(branch: Branch, off: Set<Text>) -> Name? {
  name = try branch.lone_name
  if off.has(name.text) { name } else { none }
}

// The switches that no run can turn on. Skipping the branches of any other could hide a leak.
//
// This works forward from main, and goes into a switch's branch only once it has found a way to
// turn that switch on. So an assignment that only the switch itself leads to doesn't count.
fn staying_off(program: Program, names: Names) -> Set<Text> {
  if not program.globals.any(global => global.is_switch) { return Set() }
  var layout = points.lay_out(program, names)
  var network = take layout.network
  for call in layout.calls { network.link(call.before, layout.starts[call.callee]) }

  // There's one more point for each global, which stands for its being turned on. Any setting leads
  // there, and each of its branches needs that as well as to be tested.
  turned_on = program.globals.map(_ => network.after_any([]))
  for setting in layout.switch_settings { network.link(setting.point, turned_on[setting.global]) }
  for branch in layout.switched_branches { network.link(turned_on[branch.global], branch.point) }

  is_reached = network.reached(layout.starts[names.main])
  var off = Set<Text>()
  for index, global in program.globals {
    if global.is_switch and not is_reached[turned_on[index]] { off.add(global.name.text) }
  }

  off
}
