.billing, .subtitles { padding: 1rem 1.5rem; background: #0d1020 }

.billing { grid-area: top; color: var(--quiet); outline: none }
.billing h2 { color: var(--paper); font-size: 1.6rem }
.billing p:first-child { color: var(--yellow); font-weight: 700 }

.subtitles {
  grid-area: bottom;
  position: relative;
  display: flex;
  align-items: center;
  gap: 1rem;
  height: 5.5rem;
}

.subtitles p { flex: 1; font: italic clamp(1rem, 2vw, 1.4rem) / 1.2 Georgia, serif }

/* The bar lies along the picture's edge, so that it takes no height from it. */
.subtitles input {
  position: absolute;
  z-index: 1;
  top: 0;
  left: 0.75rem;
  width: calc(100% - 1.5rem);
  height: 1.75rem;
  margin: 0;
  translate: 0 -50%;
  cursor: pointer;
  touch-action: none;
}

.buttons { display: flex; gap: 0.5rem }

/* With no room beside the buttons, the subtitle goes over them, in the same height. */
@media (max-width: 32rem), (max-width: 56rem) and (orientation: landscape) {
  .subtitles { flex-direction: column; align-items: stretch; gap: 0; padding: 0.65rem 0.75rem 0.25rem }
  .subtitles p { align-content: center; font-size: 0.9rem }
  .buttons { justify-content: end }
  .buttons :global(button) { height: 2.25rem; min-height: 0 }
}

/* On a phone that's on its side, the picture gets its share first. The words are small enough to fit
   in the rest, and scroll if the reader's type is larger. */
@media (max-height: 30rem) and (orientation: landscape) {
  :global(.game):has(.billing) { grid-template-rows: minmax(0, auto) minmax(45dvh, 1fr) auto }
  .billing { padding: 0.3rem 0.75rem; overflow-y: auto; font-size: 0.8rem; line-height: 1.15 }
  .billing h2 { font-size: 1.1rem; line-height: inherit }
}

@media (max-height: 19rem) and (orientation: landscape) {
  .billing { padding-block: 0.15rem; font-size: 0.72rem }
  .billing h2 { font-size: 0.95rem }
}

@media (max-height: 19rem) and (max-width: 56rem) and (orientation: landscape) {
  .subtitles { height: 5rem; padding-bottom: 0.15rem }
  .subtitles p { font-size: 0.85rem; line-height: 1.1 }
}
