// The people in the play.

pub table Role | called: Str | billing: Str {
  edith        | "Edith"     | "the mother"
  walter       | "Walter"    | "the father"
  june         | "June"      | "their daughter"
  desmond      | "Desmond"   | "her young man"
  vera         | "Vera"      | "the aunt"
}
