// The houses that are for sale. Each one's paint is in scenery.css, under its name.
pub table Lot | address: Str {
  jacaranda   | "14 Jacaranda Street"
  wattle      | "7 Wattle Grove"
  banksia     | "52 Banksia Parade"
  magpie      | "3 Magpie Lane"
  ironbark    | "28 Ironbark Road"
}
