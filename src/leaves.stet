// A leaf is a folio or a membrane of a document, as in "fol. 3" or "m. 4d".
part of locators

pub fn is_leaf(passage: Passage, at: Int) -> Bool {
  is_leaf_word = match passage.key(at) {
    "folio" | "folios" => true
    "fol" | "fols" | "fo" | "fos" | "ff" | "mm" => passage.is_abbreviated(at)
    // "F. 16/4" is a shelf mark of its own, and "p.m." is a time.
    "f" | "m" => passage.is_abbreviated(at)
      and not passage.is_capitalized(at)
      and not (passage.key(at - 1) is "a" | "p" and passage.end(at - 1) == passage.start(at))
    else => false
  }

  is_leaf_word
    and (passage.is_number(at + 1) or (passage.is_lower_case(at + 1) and is_roman(passage, at + 1)))
}
