// Says which declarations are accepted. It's only here for claims.

part of layout

pub spec fn are_acceptable(parts: [Part]) -> Bool {
  entry_count(parts) <= 1 << 32 and every i, part in parts {
    not (part.name.is_empty() or part.name.has('.') or part.name.has('[') or part.name.has(']'))
      and (every k in 0..i { parts[k].name != part.name })
      and (every length in part.shape { length >= 0 })
      and if part.parts is some(inner) { are_acceptable(inner) }
  }
}

spec fn entry_count(parts: [Part]) -> Int {
  if parts.is_empty() { return 0 }
  last = parts[parts.size - 1]
  item = if last.parts is some(inner) { entry_count(inner) } else { 1 }
  entry_count(parts[..parts.size - 1]) + max(volume(last.shape, item), 0)
}
