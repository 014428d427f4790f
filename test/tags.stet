// Checks the tags that --letters puts on a sheet. It only looks at the page, and takes its numbers
// from README.md and not from the program.
import ./solver { Fault }
import ./viewer { View }

// A white square of 6 mm, 1.5 mm in from the top left of a patch that's centered on the origin.
const white_square = `<path d="M-10.5 -10.5H-4.5V-4.5H-10.5Z" fill="#ffffff"/>`

// The tagged sheet has to be the plain one, with a tag on each patch that has one of these letters
// under it. test/browser.py checks how the letters look.
pub fn check_tags(tagged: Str, plain: Str, letters: Str) {
  parts = tagged.split_text(white_square).list()
  if parts.size != letters.size + 1 { fail Fault { what: "there are {parts.size - 1} tags" } }

  // Each square is followed by its letter.
  rest = parts[1..].map(part => "{part.cut_text("</text>").1 else ""}")
  if parts[0] + rest.join("") != plain { fail Fault { what: "more than the tags has changed" } }

  (view, plain_view) = (View(tagged), View(plain))
  for letter in letters.chars {
    name = "{letter}"
    center = plain_view.labels.get(name) else fail Fault { what: "there's no patch {name}" }
    captions = view.captions_at(center)
    if captions != [name, name] {
      fail Fault { what: "patch {name} has the letters {captions}" }
    }
  }
}
