// The steps by which `subsets` is proved.
part of cast

pub proof fn adds_one_bit(number: Int, at: Int) {
  require 0 <= at < 16, 0 <= number < 1 << at
  claim not has_bit(number, at) and has_bit(number + (1 << at), at)
  claim every bit in 0..at { has_bit(number + (1 << at), bit) == has_bit(number, bit) }
}

proof fn one_more_item<T: Copy + Equal>(items: [T], at: Int, number: Int, choice: [T]) {
  require 0 <= at < items.size <= 16, 0 <= number < 1 << at, is_choice(items[..at], number, choice)
  claim is_choice(items[..at + 1], number, choice)
  claim is_choice(items[..at + 1], number + (1 << at), choice + [items[at]])

  adds_one_bit(number, at)
}
