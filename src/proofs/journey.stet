// Why a reply that's joined from passages leaves none of them out.
part of journey

proof fn joined_has_each(passages: [[u8]], separator: [u8]) {
  claim every passage in passages { passages.join(separator).contains(passage) }

  if passages.size > 1 {
    spec front = passages[..passages.size - 1]
    joined_has_each(front, separator)
    prove appears_at(
      passages.join(separator),
      passages[passages.size - 1],
      front.join(separator).size + separator.size,
    )
  }
}
