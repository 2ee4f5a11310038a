// The code of the refusal to queue a chapter that would go out at once. The page then asks.
pub const needs_a_yes = "needs_a_yes"
