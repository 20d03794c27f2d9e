// Why a reply that's joined from parts leaves none of them out.
part of journey

proof fn joined_has_each(parts: [[u8]], separator: [u8]) {
  claim every part in parts { parts.join(separator).contains(part) }

  if parts.size > 1 {
    spec front = parts[..parts.size - 1]
    joined_has_each(front, separator)
    prove appears_at(
      parts.join(separator),
      parts[parts.size - 1],
      front.join(separator).size + separator.size,
    )
  }
}
