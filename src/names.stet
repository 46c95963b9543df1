// Numbers the parts of one kind, in the order that they're listed.

pub type Kind = junction | pipe | valve | source | customer

pub data DuplicateName { kind: Kind, name: Text }
pub data UnknownName { kind: Kind, name: Text }

DuplicateName is Shown {
  fn text(self) -> Text { "two {@kind.name}s are named \"{@name}\"" }
}

UnknownName is Shown {
  fn text(self) -> Text { "there's no {@kind.name} named \"{@name}\"" }
}

pub type Names { kind: Kind, pub readonly all: List<Text>, numbers: Map<Text, Size> }
  claim every name, number in @numbers { number < @all.size and @all[number] == name }
  claim every number, name in @all { @numbers.get(name) == number }

pub fn Names.new(kind: Kind, take all: List<Text>) -> Names {
  claim if succeeds { result.all == old all }

  var numbers = Map<Text, Size>()
  for number, name in all {
    if numbers.has(name) { fail DuplicateName { kind, name } }
    numbers[name] = number
  }

  Names { kind, all, numbers }
}

pub fn Names.number_of(self, name: Str) -> Size {
  // A name finds the one part that has it, or is refused.
  claim succeeds == @all.any(each => each == name)
  claim if succeeds { result < @all.size and @all[result] == name }

  @numbers.get(name) else fail UnknownName { kind: @kind, name }
}

pub fn Names.of_numbers(self, numbers: [Size]) -> List<Text> { numbers.map(number => @all[number]) }
