// The form of a dish's name. The dishes of a batch B are B.1, B.2 and so on, and B is their batch
// name. A dish that's made alone has no number, so its name is its batch name too.

// The names of a batch's dishes from `first` to `last`, in order.
pub fn numbered(batch_name: Text, first: Size, last: Size) -> List<Text> {
  require first <= last
  claim every name: Text {
    result.has(name) == is_numbered(name, batch_name, first, last)
  }

  claim every later, name in result {
    every earlier in 0..later { result[earlier] != name }
  }

  List.filled_by(last - first + 1, index => join(batch_name, first + index))
}

pub fn join(batch_name: Str, number: Int) -> Text { "{batch_name}.{number}" }

// The batch name, and whatever stands in the number's place. Neither is checked.
pub fn split(name: Str) -> (Str, Str?) { name.cut('.') }

pub fn batch_name_of(name: Str) -> Str { split(name).0 }

// The form as the claims state it, apart from the code above.
pub spec fn is_numbered(name: [u8], batch_name: Text, first: Int, last: Int) -> Bool {
  any number in first..=last { name == batch_name + "." + signed_decimal(number) }
}
