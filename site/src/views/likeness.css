.frame {
  border-radius: 50%;
  padding: 3%;
  background: linear-gradient(140deg, #ecd08c, #b98a3c 35%, #e6c57c 60%, #9d6f2b);
  box-shadow: 0 0 0 1px #8a6226, 0 14px 30px -14px #3b241288;
  /* The frame hears taps for the creases, and a phone would flash the whole of it. */
  -webkit-tap-highlight-color: transparent;
}

svg {
  display: block;
  width: 100%;
  border-radius: 50%;
  background: radial-gradient(circle at 40% 30%, #c5dcd2, #6f9c98);
  box-shadow: 0 0 0 2px #8a6226;
}

.crease { stroke-linejoin: round; animation: appear 1.5s }
.reach { fill: transparent; stroke: transparent; stroke-width: 8 }
.halo { fill: none; stroke: #fffaf0; opacity: 0; transition: opacity 0.25s }
.ink { fill: currentColor; stroke: currentColor; stroke-width: 0; transition: all 0.25s }
.halo, .ink { pointer-events: none }
.colored .halo { opacity: 0.55; stroke-width: 1.4 }
.lit .halo { opacity: 0.7; stroke-width: 3.2 }
.lit .ink { stroke-width: 1.2 }

/* A pale line lies on cream, since the skin would muddy its color. That's bright on a dark skin, so
   the lit ones get a stronger halo. */
.pale .halo { fill: #fffaf0; opacity: 0.3 }
svg:has(.pale) .lit .halo { opacity: 1; stroke-width: 4 }

@keyframes appear { from { opacity: 0 } }
