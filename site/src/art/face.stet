// Two eyes and a mouth, centered on the origin and about 12 units wide.
pub view Face(is_happy: Bool) {
  <path class="eyes" d="M-4-2h0M4-2h0"/>
  <path d={if is_happy { "M-3.5 2.5q3.5 4 7 0" } else { "M-2.5 4.5q2.5-2.5 5 0" }}/>
}
