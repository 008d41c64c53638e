.meter { min-height: 1lh; color: var(--muted-foreground); font-variant-numeric: tabular-nums; text-align: center; }
b { color: var(--foreground); }

@media (max-width: 62rem) {
  .meter { min-height: 2lh; }
}
