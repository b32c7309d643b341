.cameo {
  display: block;
  flex: none;
  width: var(--cameo, 2.2rem);
  height: var(--cameo, 2.2rem);
  border-radius: 50%;
  background: #dfe8dc;
}

.gone { filter: grayscale(1) contrast(0.75) brightness(1.1) }
.cameos { display: inline-flex; flex: none }
.cameos .cameo { box-shadow: 0 0 0 1.5px var(--card) }
.cameos .cameo + .cameo { margin-left: calc(var(--cameo, 2.2rem) * -0.28) }
