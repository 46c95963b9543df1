// Numbers the parts of one kind, in the order that they're listed.

pub type Kind = junction | pipe | valve | source | customer

pub data DuplicateName { kind: Kind, name: Text }
pub data UnknownName { kind: Kind, name: Text }

DuplicateName is Shown {
  fn text(self) -> Text { "two {@kind.name}s are named \"{@name}\"" }
}

UnknownName is Shown {
  fn text(self) -> Text { "there's no {@kind.name} named \"{@name}\"" }
}

// No name is in the list twice.
pub spec fn are_distinct(names: [Text]) -> Bool {
  every j in 0..names.size {
    every i in 0..j { names[i] != names[j] }
  }
}

pub spec fn is_repeated(names: [Text], name: Text) -> Bool {
  any j in 0..names.size {
    any i in 0..j { names[i] == name and names[j] == name }
  }
}

pub type Names { pub readonly kind: Kind, pub readonly all: List<Text>, numbers: Map<Text, Size> }
  claim every name, number in @numbers { number < @all.size and @all[number] == name }
  claim every number, name in @all { @numbers.get(name) == number }

pub fn Names.new(kind: Kind, take all: List<Text>) -> Names {
  // The names are refused only if two are the same, and the refusal gives that name.
  claim succeeds == are_distinct(old all)
  claim if succeeds { result.kind == kind and result.all == old all }
  claim if fails DuplicateName(twice) { twice.kind == kind and is_repeated(old all, twice.name) }

  var numbers = Map<Text, Size>()
  for number, name in all {
    invariant every known, at in numbers { at < number and all[at] == known }

    if numbers.has(name) { fail DuplicateName { kind, name } }
    numbers[name] = number
  }

  Names { kind, all, numbers }
}

pub fn Names.number_of(self, name: Str) -> Size {
  // A name finds the one part that has it, or is refused.
  claim succeeds == @all.any(each => each == name)
  claim if succeeds { result < @all.size and @all[result] == name }
  claim if fails UnknownName(unknown) { unknown.kind == @kind and unknown.name == name }

  @numbers.get(name) else fail UnknownName { kind: @kind, name }
}

pub fn Names.of_numbers(self, numbers: [Size]) -> List<Text> { numbers.map(number => @all[number]) }
