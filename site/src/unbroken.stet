// A sentence in which a name such as node-01 doesn't break at its hyphen. The text is left as it
// is, so a name can still be searched for, or pasted into a terminal.
pub view Unbroken(text: Str) {
  for at, word in text.split(' ').list() key at {
    if at > 0 { " " }
    if word.has('-') { <span class="word">{word}</span> } else { {word} }
  }
}
