test is_same_name {
  "Niger Star", " NIGER STAR " => true
  "Ægir", "æGIR"               => true
  "Andr\u{e9}", "Andre\u{301}" => true
  "Auk", "Auk\u{a0}"           => true
  "André", "Andre"             => false
  "Auk", "Auk II"              => false
}
