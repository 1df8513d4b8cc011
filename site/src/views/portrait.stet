// Faces. Each feature is read from a different part of a person's `looks`.
import ../rules/advice { Outcome }
import ../rules/town { Person }

// `mood` is above zero for a smile, and below for a frown.
pub view Portrait(person: Person, mood: Int) {
  live looks = person.looks
  live is_man = person.is_man()

  <svg
    class="portrait skin-{@looks / 7 % 5} hair-{@looks / 35 % 5} cloth-{@looks / 175 % 5}"
    viewBox="0 0 64 64"
    aria-hidden="true"
  >
    <rect class="backdrop" width="64" height="64"/>
    if not @is_man { <ellipse class="hair" cx="32" cy="32" rx="17" ry="15"/> }
    <path class="cloth" d="M8 66Q10 49 32 48Q54 49 56 66Z"/>
    <path class="collar" d="M24 47 32 57 40 47Z"/>
    <ellipse class="skin" cx="32" cy="33" rx={12 + @looks / 11 % 3} ry="15"/>
    <Hair style={@looks / 875 % 4} is_man={@is_man}/>
    <Features mood={mood}/>
    if @looks / 13 % 3 == 0 { <Spectacles/> }
    if @is_man and @looks / 17 % 2 == 0 {
      <path class="hair" d="M24 41Q28 36 32 38.5Q36 36 40 41Q35 41.5 32 40Q29 41.5 24 41Z"/>
    }
  </svg>
}

pub table mood_after(outcome: Outcome) -> Int {
  :mended                  => 1
  :passed_on or :unchanged => 0
  :worsened or :exposed    => -1
}

pub view AuntPrudence() {
  <svg class="portrait aunt skin-0 hair-4 cloth-3" viewBox="0 0 64 64" aria-hidden="true">
    <rect class="backdrop" width="64" height="64"/>
    <path class="blue-pencil" d="M17 15 48 6"/>
    <circle class="hair" cx="32" cy="12" r="7"/>
    <ellipse class="hair" cx="32" cy="28" rx="16" ry="13"/>
    <path class="cloth" d="M8 66Q10 49 32 48Q54 49 56 66Z"/>
    <ellipse class="skin" cx="32" cy="33" rx="13" ry="15"/>
    <path class="hair" d="M18 30Q18 16 32 17Q46 16 46 30Q36 28 32 21Q28 28 18 30Z"/>
    <path class="pearls" d="M21 51Q32 62 43 51"/>
    <Features mood={1}/>
    <Spectacles/>
  </svg>
}

view Hair(style: Int, is_man: Bool) {
  match (is_man, style) {
    (true, 0) => <path class="hat" d="M14 25H50L44 22Q44 9 32 9Q20 9 20 22Z"/>
    (true, 1) => <path class="cloth" d="M18 25Q16 13 32 13Q46 13 46 21L52 26Q32 22 18 25Z"/>
    (true, 2) => <path class="hair" d="M19 35Q15 26 22 23L21 34ZM45 35Q49 26 42 23L43 34Z"/>
    (true, _) => <path class="hair" d="M18 31Q16 15 32 16Q48 15 46 31Q43 24 38 22Q28 26 21 24Z"/>
    (false, 0) => {
      <path class="cloth" d="M13 29Q19 25 19 21Q20 10 32 10Q44 10 45 21Q45 25 51 29Q32 21 13 29Z"/>
      <circle class="flower" cx="41" cy="20" r="3.5"/>
    }
    (false, 1) => {
      <path class="straw" d="M21 21 23 11H41L43 21Q58 22 56 26Q32 22 8 26Q6 22 21 21Z"/>
      <path class="cloth" d="M21.5 18H42.5L43 21H21Z"/>
    }
    (false, 2) => {
      <circle class="hair" cx="32" cy="13" r="6"/>
      <path class="hair" d="M18 30Q18 16 32 17Q46 16 46 30Q36 28 32 21Q28 28 18 30Z"/>
    }
    (false, _) => <path class="hair" d="M17 33Q15 15 32 16Q48 15 47 32Q42 27 40 22Q30 29 17 33Z"/>
  }
}

view Features(mood: Int) {
  live bend = mood.clamp(-1, 1)

  <circle class="cheek" cx="24" cy="38" r="2.6"/>
  <circle class="cheek" cx="40" cy="38" r="2.6"/>
  <circle class="eye" cx="27" cy="32.5" r="1.3"/>
  <circle class="eye" cx="37" cy="32.5" r="1.3"/>
  <path
    class="line"
    d="M32 33Q34.5 37 31.5 37.5M28 {43 - @bend}Q32 {43 + @bend * 3} 36 {43 - @bend}"
  />
  if @bend < 0 { <path class="line" d="M24 29.5 29 28M40 29.5 35 28"/> }
}

view Spectacles() {
  <path
    class="line"
    d="M23 32.5a4 4 0 1 0 8 0a4 4 0 1 0-8 0M33 32.5a4 4 0 1 0 8 0a4 4 0 1 0-8 0M31 32h2"
  />
}
