// The model's inputs and their groups, checked and arranged for sampling.
//
// A *factor* is what gets a share: a group, or an input that's in no group. An *axis* is one random
// position from 0 to 1, which is a percentile of an input's distribution. Each input has its own
// axis, except that a lockstep group shares one.

import ./budget { FactorCounts }
import ./choices { is_one_of }
import ./distribution { Distribution, Flaw, Quantiles }

// An uncertain input, whose values are from low to high. An end that's left out is infinite.
pub data Input {
  name: Text,
  low: F64 = -F64.infinity(),
  high: F64 = F64.infinity(),
  distribution: Distribution = :even,
}

// Inputs that are always changed in the same run, and get one share between them. In lockstep they
// are also all at the same percentile. Otherwise their values are independent.
pub data Group { name: Text, members: List<Text>, in_lockstep: Bool = false }

// An input, and the value to hold it at.
pub data Held { input: Text, value: F64 }

pub type InputError =
  | no_inputs
  | bad_range(input: Text)
  | bad_distribution(input: Text, flaw: Flaw)
  | repeated_name(name: Text)
  | empty_group(group: Text)
  | unknown_member(group: Text, member: Text)
  | grouped_twice(input: Text)
  | unknown_name(name: Text)

InputError is Shown {
  fn text(self) -> Text {
    match self {
      :no_inputs => "a study needs at least one input"
      :bad_range(input) => "the range of {input} must be finite, with its low end first"
      :bad_distribution(input, flaw) => "{input} has a bad distribution: {flaw}"
      :repeated_name(name) => "more than one input or group is named {name}"
      :empty_group(group) => "the group {group} has no members"
      :unknown_member(group, member) => "the group {group} lists {member}, which isn't an input"
      :grouped_twice(input) => "{input} is listed in groups more than once"
      :unknown_name(name) => "always_measure lists {name}, which isn't an input or a group"
    }
  }
}

pub data Factor {
  name: Text,
  inputs: List<Text> = [],
  axes: List<Int> = [],
  is_always_measured: Bool = false,
}

pub type Space {
  pub readonly inputs: List<Input>,
  // These are in the order of their first inputs.
  pub readonly factors: List<Factor>,
  pub readonly axis_count: Size,
  axis_of_input: List<Int>,
  quantiles: List<Quantiles>,
}
  claim @quantiles.size == @inputs.size
  claim every at, input in @inputs { input.allows_all(@quantiles[at]) }

pub fn Space.new(inputs: [Input], groups: [Group], always_measure: [Text]) -> Space
    fails InputError {
  claim if succeeds { result.always_measures(always_measure, groups) }

  if inputs.is_empty() { fail :no_inputs }
  quantiles = inputs.map(input => input.quantiles())
  check_names(inputs, groups)
  group_of = groups_by_member(inputs, groups)

  var factors = Map<Text, Factor>(), axis_of_input = List<Int>(), axis_count = 0
  for input in inputs {
    invariant every key, one in factors { one.name == key }

    group = group_of.get(input.name)
    name = if group is some(at) { groups[at].name } else { input.name }
    edit factor = factors.get_or_insert(name, Factor { name })
    in_lockstep = group is some(at) and groups[at].in_lockstep
    if factor.axes.is_empty() or not in_lockstep {
      factor.axes.push(axis_count)
      axis_count += 1
    }

    factor.inputs.push(input.name)
    axis_of_input.push(factor.axes[factor.axes.size - 1])
  }

  for done, name in always_measure {
    invariant every key, one in factors { one.name == key }
    invariant every earlier in always_measure[..done] {
      any key, one in factors { one.is_always_measured and stands_for(earlier, key, groups) }
    }

    factor_name = if group_of.get(name) is some(at) { groups[at].name } else { name }
    edit factor = factors.get(factor_name) else fail :unknown_name(name)
    factor.is_always_measured = true
  }

  Space { inputs, factors: factors.values(), axis_count, axis_of_input, quantiles }
}

pub fn Space.factor_counts(self) -> FactorCounts {
  always_measured = @factors.count(factor => factor.is_always_measured)
  FactorCounts { all: @factors.size, always_measured }
}

// Turns a position on each axis into a value for each input.
pub fn Space.values_at(self, positions: [F64]) -> List<F64> {
  require positions.size == @axis_count

  claim result.size == @inputs.size
  claim every at, value in result { @inputs[at].allows(value) }

  List.filled_by(@inputs.size, at => @quantiles[at].at(positions[@axis_of_input[at]]))
}

// Returns the name and the axis of each input that has more than one possible value.
pub fn Space.varying_inputs(self) -> List<(Text, Int)> {
  var varying = List<(Text, Int)>()
  for at, input in @inputs {
    if @quantiles[at].varies() { varying.push((input.name, @axis_of_input[at])) }
  }

  varying
}

// Puts each of these inputs beside its median.
pub fn Space.medians(self, names: [Text]) -> List<Held> {
  claim result.map(held => held.input) == names
  claim every held in result { held.is_allowed_by(@inputs) }

  var index_of = Map<Text, Int>()
  for at, input in @inputs {
    invariant every name, index in index_of { 0 <= index < at and @inputs[index].name == name }

    index_of[input.name] = at
  }

  names.map(name => {
    at = index_of.get(name) else panic("each name is an input's")
    Held { input: name, value: @quantiles[at].median() }
  })
}

// Returns these inputs, and the other members of their groups.
pub fn with_their_groups(inputs: [Text], groups: [Group]) -> Set<Text> {
  claim every name: Text {
    result.has(name)
      == (inputs.has(name) or any group in groups {
        group.members.has(name) and group.members.any(member => inputs.has(member))
      })
  }

  given = Set.of(inputs)
  their_groups = groups.filter(group => group.members.any(member => given.has(member)))
  Set.of(inputs + their_groups.flat_map(group => group.members))
}

pub fn Input.has_choices(self) -> Bool { @distribution is :choices(_) }

fn Input.has_range(self) -> Bool { @low.is_finite() and @high.is_finite() and @low <= @high }

fn Input.quantiles(self) -> Quantiles fails InputError {
  claim if succeeds { @allows_all(result) }

  if @distribution.needs_finite_range() and not @has_range() { fail :bad_range(@name) }
  Quantiles.new(@distribution, @low, @high) catch flaw { fail :bad_distribution(@name, flaw) }
}

// A report names inputs and groups side by side, so they can't share a name either.
fn check_names(inputs: [Input], groups: [Group]) fails InputError {
  var seen = Set<Text>()
  for name in inputs.map(input => input.name) + groups.map(group => group.name) {
    if seen.has(name) { fail :repeated_name(name) }
    seen.add(name)
  }
}

// Maps the name of each grouped input to its group's index.
fn groups_by_member(inputs: [Input], groups: [Group]) -> Map<Text, Int> fails InputError {
  claim if succeeds {
    every member, at in result { 0 <= at < groups.size and groups[at].members.has(member) }
  }

  names = Set.of(inputs.map(input => input.name))
  var group_of = Map<Text, Int>()
  for at, group in groups {
    if group.members.is_empty() { fail :empty_group(group.name) }
    for member in group.members {
      if not names.has(member) { fail :unknown_member(group.name, member) }
      if group_of.has(member) { fail :grouped_twice(member) }
      group_of[member] = at
    }
  }

  group_of
}

// Whether a name is a factor's own, or that of one of its members.
pub spec fn stands_for(name: Text, factor: Text, groups: [Group]) -> Bool {
  name == factor or any group in groups { group.name == factor and group.members.has(name) }
}

pub spec fn Space.always_measures(self, names: [Text], groups: [Group]) -> Bool {
  opaque
  every name in names {
    any factor in @factors {
      factor.is_always_measured and stands_for(name, factor.name, groups)
    }
  }
}

// Whether the model may be given this value.
pub spec fn Input.allows(self, value: F64) -> Bool {
  value.is_finite()
    and @low <= value <= @high
    and if @distribution is :choices(choices) { is_one_of(value, choices) }
}

pub spec fn Held.is_allowed_by(self, inputs: [Input]) -> Bool {
  any input in inputs { input.name == @input and input.allows(@value) }
}

spec fn Input.allows_all(self, quantiles: Quantiles) -> Bool {
  @low <= quantiles.low
    and quantiles.high <= @high
    and if @distribution is :choices(choices) { quantiles.gives_only(choices) }
}
