// The words that more than one part of an expense is read by. Each list is for `Reader.accept`.
pub const verbs = "shared|split|divided"
pub const per = "per|for each|for every"
pub const among = "among|amongst|between|across|for|from|to|paid by|charged to"
pub const except = "except for|except|excluding|other than|but not"
pub const equally = "equally|evenly"
pub const in_proportion = "by|according to|in proportion to|as per"

// These may come between the name, the amount and the rest, and belong to none of them.
pub const links = ":|(|,|=|-|–|—|of|at|is|are|to be|charged"

// The nouns for flats. A rate takes just a singular, as in "per household".
pub const one_flat = "flat|household"
pub const several_flats = "flats|households|members"

// Among the words for who pays, none of these narrows anything down.
pub const everyone = "all|everyone|everybody|{several_flats}|{one_flat}"
