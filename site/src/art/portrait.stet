pub view Portrait() {
  <svg class="portrait inked" viewBox="0 0 80 80" role="img" aria-label="Grandmother">
    <path d="M0 0h80v80H0z" fill="#f9d7a8" stroke="none"/>
    <path d="M8 82q2-22 32-22t32 22z" fill="#7d9a6a"/>
    <path d="M27 61q2 14 13 7 11 7 13-7z" fill="#fffaf0"/>
    <path d="M26 15l29-7" stroke="#a8323e" stroke-width="2"/>
    <circle cx="40" cy="14" r="9" fill="#e8e4e0"/>
    <ellipse cx="40" cy="36" rx="23" ry="20" fill="#e8e4e0"/>
    <path d="M21 39q14-2 19-13 5 11 19 13c3 32-41 32-38 0z" fill="#d39a70"/>
    <path d="M28 52h0M52 52h0" stroke="#d9796a" stroke-width="7"/>
    <circle cx="32" cy="43" r="6.5" fill="#ffffff66"/>
    <circle cx="48" cy="43" r="6.5" fill="#ffffff66"/>
    <path d="M38.5 42h3M29 44q3-4 6 0M45 44q3-4 6 0M34 54q6 5 12 0M38.5 49q1.5 1.5 3 0M40 26v-9"/>
  </svg>
}
