// Says where a program's allows let each private input go.
import ./flows { Trust }
import ./names { Names, mistake }
import ./syntax { Allow, Name, Program, Visibility }
import ./tokens { Mistake }

// One thing that an allow permits. With no mask, the input may reach the output in any way. With no
// output, the mask is approved for every one.
pub data Grant { input: Text, mask: Size?, output: Text? }

// An allow, as the line of its keyword and all that it permits.
pub data Rule { line: Int, grants: List<Grant> }

pub type Policy {
  pub readonly rules: List<Rule>,
  grants: Set<Grant>,
  inputs: Set<Text>,  // Those that any grant names, and likewise the masks.
  masks: Set<Size>,
}
  // The sets are only a quick way to ask the rules.
  claim every grant: Grant { @grants.has(grant) == gives(@rules, grant) }
  claim every input: Text {
    @inputs.has(input) == any grant in @grants { grant.input == input }
  }
  claim every grant in @grants {
    if grant.mask is some(mask) { @masks.has(mask) }
  }

spec fn gives(rules: [Rule], grant: Grant) -> Bool {
  any rule in rules { rule.grants.has(grant) }
}

pub fn resolve(program: Program, names: Names) -> Policy {
  rules = program.allows.map(allow => rule_of(program, names, allow))
  grants = rules.flat_map(rule => rule.grants)
  Policy {
    rules,
    grants: Set.of(grants),
    inputs: Set.of(grants.map(grant => grant.input)),
    masks: Set.of(grants.filter_map(grant => grant.mask)),
  }
}

pub fn Policy.restricts(self, input: Str) -> Bool {
  claim result == any rule in @rules {
    any grant in rule.grants { grant.input == input }
  }

  @inputs.has(input)
}

// Whether the input needs a mask on its way to this output.
pub fn Policy.protects(self, input: Str, output: Str, visibility: Visibility) -> Bool {
  claim if visibility == :public { result }
  claim if visibility == :private {
    result == (@restricts(input) and not gives(@rules, Grant { input, mask: none, output }))
  }

  visibility == :public
    or (@restricts(input) and not @grants.has(Grant { input, mask: none, output }))
}

pub fn Policy.approves(self, mask: Size, input: Str, output: Str) -> Bool {
  claim result
    == (not @restricts(input)
      or gives(@rules, Grant { input, mask, output })
      or gives(@rules, Grant { input, mask, output: none }))

  not @restricts(input)
    or @grants.has(Grant { input, mask, output })
    or @grants.has(Grant { input, mask, output: none })
}

// The masks that are approved for this input and output.
pub fn Policy.trust(self, input: Str, output: Str) -> Trust {
  claim (result == :every_mask) == not @restricts(input)
  claim if result is :only(masks) {
    every mask: Size { masks.has(mask) == @approves(mask, input, output) }
  }

  if not @restricts(input) { return :every_mask }
  :only(@masks.keys().filter(mask => @approves(mask, input, output)))
}

fn rule_of(program: Program, names: Names, allow: Allow) -> Rule {
  for input in allow.inputs {
    if names.kind_of(program, input) != :input(:private) {
      fail misused(names, input, "isn't a private input")
    }
  }

  mask = allow.mask.map(name => mask_named(program, names, name))
  for output in allow.outputs {
    some(:output(visibility)) =
      names.kind_of(program, output) else fail misused(names, output, "isn't an output")

    if visibility == :public and mask is none {
      fail mistake(output, "is a public output, so it can only be allowed through a mask")
    }
  }

  var grants = List<Grant>()
  for input in allow.inputs {
    if allow.outputs.is_empty() { grants.push(Grant { input: input.text, mask, output: none }) }
    for output in allow.outputs {
      grants.push(Grant { input: input.text, mask, output: output.text })
    }
  }

  Rule { line: allow.line, grants }
}

fn mask_named(program: Program, names: Names, name: Name) -> Size {
  if names.function_named(name) is some(index) and program.functions[index].is_mask { return index }
  fail misused(names, name, "isn't a mask")
}

// The mistake for a name that isn't of the kind that its place needs.
fn misused(names: Names, name: Name, complaint: Str) -> Mistake {
  mistake(name, if names.declared.has(name.text) { complaint } else { "isn't declared" })
}
