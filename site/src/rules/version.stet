// Raise this whenever the same moves could make a different day, so that older saves are set aside.
// version.tests fails if a number or an order changes and this doesn't.
pub const rules_version = 2
