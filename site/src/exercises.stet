// The pages of the lesson.
import ./carving { Digit, Face }
import ./glyph { Clashes, Relief }
import ./wording

// A six that has lost both its sides and its bar, and kept its centered dot.
const fragment = Face.carved(6).without([0, 1, 2, 3, 4, 5, 6, 7, 8, 9, 11, 12, 13, 14, 20])

pub view Digits() {
  var digit: Digit = 0

  <p>
    "A dot is one, a bar is five, and a shell is zero. Five dots make a bar, and a digit goes as high as nineteen."
  </p>
  <figure><Stack digits={[@digit]}/><span class="value">"= {@digit}"</span></figure>
  <p class="question">"Can you carve thirteen?"</p>
  <div class="row">
    <button disabled={@digit > 18} on.click={@digit += 1}>"Add a dot"</button>
    <button disabled={@digit > 14} on.click={@digit += 5}>"Add a bar"</button>
    <button disabled={@digit == 0} on.click={@digit = 0}>"Back to zero"</button>
  </div>
  <p role="status" class.right={@digit == 13}>
    if @digit == 13 { "Yes: two bars and three dots." } else if @digit > 13 { "That's too many." }
  </p>
}

pub view Places() {
  var chosen: Int? = none

  <p>
    "Larger numbers stack their digits. The lowest counts ones, the next counts twenties, and the one above that counts four-hundreds. (Maya dates count 360s there instead, but these stones keep to plain twenties.)"
  </p>
  <figure><Stack digits={[2, 7]}/><PlaceValues/></figure>
  <Question choices={[9, 27, 47]} answer={47} chosen={edit @chosen} text="What number is this?">
    match @chosen {
      some(47) => "Yes: two twenties and seven ones make 47."
      some(27) => "That would be two tens. The upper digit counts twenties."
      else => "The two upper dots aren't ones. Each is worth twenty."
    }
  </Question>
}

pub view Carrying() {
  var chosen: Int? = none

  <p>
    "Add from the ones upward, just as you would in tens. When a place reaches twenty, write what's left over, and carry one into the place above for each full twenty."
  </p>
  <figure>
    <Stack digits={[14]}/> "+" <Stack digits={[9]}/> "="
    if @chosen == 3 {
      <Stack digits={[1, 3]}/><PlaceValues/>
    } else {
      <span class="value">"?"</span>
    }
  </figure>
  <Question
    choices={[3, 13, 23]}
    answer={3}
    chosen={edit @chosen}
    text="Which digit goes in the ones of the total?"
  >
    match @chosen {
      some(3) => "Yes: 14 + 9 is 23, so write 3 and carry one twenty."
      some(23) => "That's the sum, but no digit goes past nineteen."
      else => "That carries a ten. Take away twenty instead."
    }
  </Question>
}

pub view Wear() {
  var chosen: Int? = none

  <p>
    "Dots sit centered, just above the bars. So a dot in the very middle means one dot or three, and its height tells how many bars lay under it. Bare stone is a clue too, since nothing was carved there."
  </p>
  <figure><Fragment tried={@chosen} is_settled={@chosen == 8}/></figure>
  <Question
    choices={[3, 7, 8, 13]}
    answer={8}
    chosen={edit @chosen}
    text="Which of these could it have been?"
  >
    {
      wording.objection(fragment, @chosen else 0)
        else "Yes: 8 agrees with all that survives. So does 6."
    }
  </Question>
}

pub view Deducing() {
  var chosen: Int? = none

  <p>
    "That digit could be 6 or 8, so the sum has to decide. On a stone, every row and every column is such a sum. There's always just one answer, and you never have to guess. Use the pencil to mark what a digit could still be."
  </p>
  <figure>
    <Fragment tried={@chosen} is_settled={@chosen == 6}/>
    "+"
    <Stack digits={[15]}/>
    "="
    <Stack digits={[1, 1]}/>
    <PlaceValues/>
  </figure>
  <Question choices={[6, 8]} answer={6} chosen={edit @chosen} text="Which was it?">
    if @chosen == 6 {
      "Yes: 6 + 15 is 21, which is one twenty and one. You're ready."
    } else {
      "8 + 15 is 23, and this total is 21."
    }
  </Question>
}

// The children are the reply, which shows once something has been chosen.
view Question(text: Str, choices: List<Int>, answer: Int, edit chosen: Int?, children: view()) {
  <p class="question">{text}</p>
  <div class="row">
    for choice in choices {
      <button aria-pressed={@chosen == choice} on.click={@chosen = choice}>"{choice}"</button>
    }
  </div>
  <p role="status" class.right={@chosen == answer}>
    if @chosen is not none { children() }
  </p>
}

// A whole numeral, with its top digit first.
view Stack(digits: List<Digit>) {
  <div class="tablet" role="img" aria-label={digits.map(digit => "{digit}").join(" over ")}>
    for i, digit in digits key i { <Relief face={Face.carved(digit)} seed={0}/> }
  </div>
}

view Fragment(tried: Int?, is_settled: Bool) {
  <div
    class="tablet layered"
    role="img"
    aria-label="A worn digit, with a centered dot one bar high"
  >
    <Relief face={fragment} seed={3} recarved={if is_settled { tried } else { none }}/>
    if not is_settled and tried is some(digit) { <Clashes face={fragment} digit={digit}/> }
  </div>
}

view PlaceValues() {
  <div class="place-values"><span>"×20"</span><span>"×1"</span></div>
}
