// Why two dishes can't get the same name. None of this is built into the program.
part of notation

// A dish's name says which label made it.
pub proof fn one_label_for_a_dish(first: Transfer, second: Transfer, name: [u8]) {
  claim if first.makes(name) and second.makes(name) { first.made.name == second.made.name }

  label_begins_dish(first, name)
  label_begins_dish(second, name)
}

proof fn label_begins_dish(transfer: Transfer, name: [u8]) {
  spec label = transfer.made.name
  claim if transfer.makes(name) {
    label.size <= name.size
      and name[..label.size] == label
      and (name.size == label.size or name[label.size] == '.')
      and every at in 0..label.size { name[at] != '.' }
  }
}

proof fn numbers_tell_dishes_apart(label: [u8], first: Int, second: Int) {
  claim if label + "." + signed_decimal(first) == label + "." + signed_decimal(second) {
    first == second
  }

  prove (label + "." + signed_decimal(first))[label.size + 1..] == signed_decimal(first)
  prove (label + "." + signed_decimal(second))[label.size + 1..] == signed_decimal(second)

  distinct_ints_print_differently(first, second)
}
