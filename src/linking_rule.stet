// What counts as a mistake, as the claims state it. None of this is built into the program.
part of linking

spec fn is_duplicate(transfers: [Transfer], index: Int) -> Bool {
  0 <= index < transfers.size
    and any earlier in 0..index { transfers[earlier].made.name == transfers[index].made.name }
}

spec fn has_duplicate(transfers: [Transfer]) -> Bool {
  any index in 0..transfers.size { is_duplicate(transfers, index) }
}

spec fn is_reported(problems: [Problem], mention: Mention) -> Bool {
  any problem in problems { problem.at == mention.at }
}
