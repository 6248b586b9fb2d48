// What's for sale on the nights of a season.

pub table Growth | label: Str     | cost: Int | effect: Str {
  rich_sap       | "Rich sap"     | 15        | "You brew 0.1 drop a second faster."
  deep_well      | "Deep well"    | 20        | "You hold 30 drops."
  sweet_nectar   | "Sweet nectar" | 25        | "Licks count double in a shrew's memory, up to five drops a visit."
  soft_rim       | "Soft rim"     | 30        | "Your guests put up with 2.0 dry seconds."
}
