// The forest moves in whole ticks, so that a delay is exact at any frame rate.
pub const per_second = 20

// No shrew sets off for a berry from dusk on, and the day ends once they've all gone home.
pub const dusk = 165 * per_second
