import ../words/narration { Passage }

// One passage of a tale, with its troubles and rescues set apart by their ink.
pub view Prose(passage: Passage) {
  <p class="prose">
    for i, remark in passage.remarks key i {
      if i > 0 { " " }
      <span class="mood-{remark.mood.name}">{remark.words}</span>
    }
  </p>
}
