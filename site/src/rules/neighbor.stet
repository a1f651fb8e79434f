// The people across the courtyard. Each of them has at most one basket in a day.
pub table Neighbor | title: Str      | gift: Str {
  okafor           | "Mrs. Okafor"   | "a slice of ginger cake"
  lindqvist        | "Mr. Lindqvist" | "a jar of pickled herring"
  pia              | "Nonna Pia"     | "a plate of warm gnocchi"
  rao              | "Dr. Rao"       | "a flask of cardamom tea"
  juno             | "Juno"          | "a ticket to tonight’s gig"
  mei              | "Auntie Mei"    | "three perfect peaches"
}
