import ./clips { transcript }

fn words(n: Sayable, form: Form = :whole) -> Text { transcript(say(n, form)) }

expect List.filled_by(21, n => words(n)).join(", ")
  == "không, một, hai, ba, bốn, năm, sáu, bảy, tám, chín, mười, mười một, mười hai, mười ba, "
    + "mười bốn, mười lăm, mười sáu, mười bảy, mười tám, mười chín, hai mươi"

expect words(21) == "hai mươi mốt"
expect words(24) == "hai mươi tư"
expect words(55) == "năm mươi lăm"
expect words(100) == "một trăm"
expect words(101) == "một trăm linh một"
expect words(204) == "hai trăm linh bốn"
expect words(105) == "một trăm linh năm"
expect words(110) == "một trăm mười"
expect words(311) == "ba trăm mười một"
expect words(415) == "bốn trăm mười lăm"
expect words(999) == "chín trăm chín mươi chín"

expect words(15, :clipped) == "mười lăm"
expect words(21, :clipped) == "hai mốt"
expect words(40, :clipped) == "bốn mươi"
expect words(120, :clipped) == "một trăm hai mươi"
expect words(245, :clipped) == "hai trăm bốn lăm"

test "no number has a pair of words that the rules forbid" {
  form = each(Form.all)
  for n in 0..=999 {
    text = words(n, form)
    for pair in [
      "mươi một", "mươi bốn", "mươi năm", "mười năm", "mười mốt", "mười tư", "một mươi", "linh lăm",
      "linh mốt",
    ] {
      expect not text.contains(pair)
    }
  }
}
