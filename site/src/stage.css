.stage {
  grid-area: stage;
  position: relative;
  overflow: hidden;
  background: radial-gradient(ellipse at 45% 45%, #39446b, #1f2542 75%);
}

canvas { position: absolute; inset: 0; width: 100%; height: 100% }
