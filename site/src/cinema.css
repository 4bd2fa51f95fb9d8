.billing, .subtitles { padding: 1rem 1.5rem; background: #0d1020 }

.billing { grid-area: top; color: var(--quiet); outline: none }
.billing h2 { color: var(--paper); font-size: 1.6rem }
.billing p:first-child { color: var(--yellow); font-weight: 700 }

.subtitles {
  grid-area: bottom;
  position: relative;
  display: flex;
  align-items: center;
  gap: 1rem;
  height: 5.5rem;
}

.subtitles p { flex: 1; font: italic clamp(1rem, 2vw, 1.4rem) / 1.2 Georgia, serif }
.subtitles progress { position: absolute; inset: 0 0 auto; width: 100%; height: 4px; border-radius: 0 }
