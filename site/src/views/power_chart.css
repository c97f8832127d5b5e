.power { height: clamp(14rem, 29vh, 24rem) }

rect { fill: var(--tone) }

/* A small shortfall is only a sliver, so its whole column is tinted too. */
.falls-short .served { fill: var(--short-column) }

rect.off {
  stroke: var(--card);
  vector-effect: non-scaling-stroke;
}

rect.short {
  stroke: var(--tone);
  stroke-width: 1.5;
  vector-effect: non-scaling-stroke;
}

rect.release { fill-opacity: 0.7 }

.curve.release { stroke-width: 1.5 }

.legend .locked::before {
  border-right: 2px dashed var(--locked);
  border-radius: 0;
  background: repeating-linear-gradient(45deg in srgb, var(--locked-in-legend) 0 1px, transparent 1px 4px);
}
