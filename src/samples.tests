// The floor plans that several files of tests play on.

// The players all wake in one room, where everyone hears everyone and nobody is taken.
pub const three_rooms = "doorway x a b archway\ndoorway y b c archway"

// Four rooms in a row. With seed 1, ayu wakes in b and budi in c, the lamp is in a and the creature
// in d.
pub const four_rooms = "doorway ab a b open\ndoorway bc b c archway\ndoorway cd c d open"
