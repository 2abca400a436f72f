// How much room text takes in Arial or Helvetica, in thousandths of the font's size.
import unicode

pub type Weight = regular | bold

// Each row has the characters that are a little narrower than its number. A letter with accents is
// only here if they make it wider.
const regular_rows: List<(Int, Text)> = [
  (200, "'′"),
  (250, "ijlłſιіј‘’‚"),
  (300, " !,./:;I[\\]ft|\u{A0}¦·ìíîïĩīĭıľŧΙІї"),
  (350, "()-`r\{}¡¨²³´¸¹ŀʻʼ‐‑“”„‹›"),
  (400, "\"*ªºťτг\u{2033}"),
  (450, "°ĳεζξкґ"),
  (500, "^ςзтҐ"),
  (550, "Jcksvxyz±¶÷ĸγκλνυχЈГвпсухчьэяєѕ"),
  (600, "#$+0123456789<=>?L_abdeghnopqu~¢£¤¥§«¬¯µ»×ðþđħĿŁŋƒΓαβδηθμορКабдеилнорцђћџѳғүұҳҷ–€−"),
  (650, "FTZ¿ßøďŉŦəΖΣΤσφЗТУъқҮҰһәө"),
  (700, "&ABEKPSVXYÞΑΒΔΕΚΛΞΡΥΧπЅАБВДЕЛРХЧЬжмҒңҲҶҺ"),
  (750, "CDHNRUw©®ÐĐĦĲŊΗΝΠΩψЄЏИНПСЦЭЯыҚ"),
  (800, "GOQØƏΘΟΦωОФЪюѲҢӘӨ"),
  (850, "Mm¼½¾ΜΨМфшщњ"),
  (900, "%æЂЋЫ"),
  (950, "WœЖШЩљҗ"),
  (1050, "@ÆŒЊЮ—…‰™←→"),
  (1100, "ЉҖ№"),
]

const bold_rows: List<(Int, Text)> = [
  (250, "'′"),
  (300, " ,./I\\ijl|\u{A0}¦·ıłſΙιІіј‘’‚"),
  (350, "!()-:;[]`ft¡¨²³´¸¹ŧ‐‑‹›"),
  (400, "*r\{}ªºľʻʼ"),
  (450, "°ξτгґ"),
  (500, "\"ŀťεζзтҐ\u{2033}"),
  (550, "z±÷θςкғ“”„"),
  (600, "#$+0123456789<=>J^_aceksvxy~¢£¤¥§«¬¯µ¶»×ĳĸƒγκλνυχЈГаесухчэяєѕ–€−"),
  (650, "?FLTZbdghnopqu¿ßðøþđħĿŁŋŦΓΖΞΣΤαβδημορЗКТУбвдилнопрцьђћџѳҳ"),
  (700, "EPSVXYÞəΕΛΡΥΧσЅЕРХҒқүұҷәө"),
  (750, "&ABCDHKNRU©®ÐďĐĦŉŊΑΒΔΗΚΝΠφЄЏАБВДИЛНПСЦЧЬЭЯжмъҮҰһ"),
  (800, "GOQwØĲΘΟπψОѲҚҲ"),
  (850, "M¼½¾ƏΜΦΨΩωМшщңҶҺӘ"),
  (900, "%mæЂЋФЪфыюӨ"),
  (950, "WœΎЖњ"),
  (1000, "@ЫљҗҢ"),
  (1050, "ÆŒШЩЮ—…‰™←→"),
  (1100, "ЉЊ"),
  (1150, "№"),
  (1250, "Җ"),
]

const regular_widths: Map<Char, Int> = by_character(regular_rows)
const bold_widths: Map<Char, Int> = by_character(bold_rows)

fn by_character(rows: [(Int, Text)]) -> Map<Char, Int> {
  var widths = Map<Char, Int>()
  for (row_width, characters) in rows {
    for char in characters.chars { widths[char] = row_width }
  }

  widths
}

const with_tails: Set<Char> =
  Set.of("$(),;@Q[]_gjpqy\{|}¡¦§µ¶¸¿þĳŋƒβγζημξρςφχψЏДЦЩдруфцщђјџҖҗҚқҢңүұҲҳҶҷ‚„".char_list())

// The room for one accent, or for a tail such as g's.
const accent_room = 200

pub fn width(text: Str, weight: Weight) -> Int {
  var total = 0
  for char in unicode.nfc(text).chars {
    total += listed_width(char, weight) else unlisted_width(char, weight)
  }

  total
}

fn listed_width(char: Char, weight: Weight) -> Int? {
  match weight {
    :regular => try regular_widths.get(char)
    :bold => try bold_widths.get(char)
  }
}

fn unlisted_width(char: Char, weight: Weight) -> Int {
  parts = unicode.nfd("{char}").char_list()
  letter = listed_width(parts[0], weight) else return guessed_width(char)

  // A Greek capital has its accents at its side, as a Vietnamese ơ has its horn.
  is_greek_capital = unicode.script(parts[0]) == :greek and unicode.is_upper(parts[0])
  letter + accent_room * parts[1..].count(accent => is_greek_capital or accent == '\u{31B}')
}

fn guessed_width(char: Char) -> Int {
  if unicode.category(char) == :nonspacing_mark { return 0 }
  match unicode.script(char) {
    :latin | :greek | :cyrillic => 1450  // As wide as Ǆ, the widest of them.
    :common => 1250                      // As wide as an emoji.
    :arabic | :hebrew => 600
    else => 1050  // Square, as a Chinese character is.
  }
}

// Returns how far the text reaches above a plain capital, and below the baseline.
pub fn rise_and_drop(text: Str) -> (Int, Int) {
  var rise = 0, drop = 0, above = 0, below = 0
  for char in unicode.nfd(text).chars {
    match char {
      '\u{316}'..='\u{319}' | '\u{31C}'..='\u{333}' | '\u{345}' => below += accent_room
      '\u{300}'..='\u{36F}' => above += accent_room
      else => {
        is_rare =
          not regular_widths.has(char) and unicode.script(char) is :latin | :greek | :cyrillic
        above = if is_rare or char == 'Ґ' { accent_room } else { 0 }
        below = if is_rare or with_tails.has(char) { accent_room } else { 0 }
      }
    }

    rise = max(rise, above)
    drop = max(drop, below)
  }

  (rise, drop)
}
