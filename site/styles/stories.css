.tone-neutral { --tone: #6b5f4e; --tone-wash: #ece3cc }
.tone-friendship { --tone: #17714a; --tone-wash: #e0f1df }
.tone-work { --tone: #27508f; --tone-wash: #e1ebf8 }
.tone-love { --tone: #c2276b; --tone-wash: #fde4ee }
.tone-trouble { --tone: #b83c00; --tone-wash: #fde3d0 }

.stage { padding: 0 0.45rem; border: 2px solid; border-radius: 5px; color: var(--tone); font: 800 0.95rem/1.5 var(--font-heading); text-transform: uppercase; white-space: nowrap }

.story { display: grid; align-content: start; gap: 0.45rem; margin: 0; padding: 0.8rem 1rem; border-radius: 12px; background: var(--tone-wash) }
.story header { display: flex; flex-wrap: wrap; align-items: center; gap: 0.25rem 1.1rem }
.story h3 { font-size: 1.1rem; line-height: 1.1 }
.story small { color: var(--faint) }
.story .stage { margin-left: auto; rotate: -4deg }
.story blockquote { margin: 0; padding: 0; border: 0; color: var(--ink); font: italic 1.08rem/1.4 Georgia, serif }
