.cameo {
  display: block;
  flex: none;
  width: var(--cameo, 2.2rem);
  height: var(--cameo, 2.2rem);
  border-radius: 50%;
  background: #b4cbc4;
}

.gone { filter: brightness(0.84) sepia(0.7) }
.cameos { display: inline-flex; flex: none }
.cameos .cameo { box-shadow: 0 0 0 1.5px var(--card) }
.cameos .cameo + .cameo { margin-left: calc(var(--cameo, 2.2rem) * -0.28) }
