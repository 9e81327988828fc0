// Towering poster lettering. It's as tall as the font size, and wraps between words.
import ./words/alphabet

const stretch = 2.6

pub view Lettering(text: Str) {
  <span class="sr-only">{text}</span>
  <span class="words" aria-hidden="true">
    for index, spelling in text.words().list() key index {
      word =
        alphabet.set(spelling) else panic("a headline has a character that isn't in the alphabet")
      <svg viewBox="0 0 {word.width} {alphabet.height * stretch}">
        for place, letter in word.letters key place {
          <path d={letter.skeleton} transform="translate({letter.left}) scale(1 {stretch})"/>
        }
      </svg>
    }
  </span>
}
