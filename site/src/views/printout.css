.printout { width: 180mm; margin: auto; background: none; color: #000; font-size: 10pt; }

@media screen {
  .printout { display: none; }
}

/* It's read under a safelight, where color and small type both disappear. */
.front { --burn: #000; --dodge: #000; --miss: #000; --tag: #fff; --primary-text: #000; --muted-foreground: #000; display: grid; gap: 3mm; }
.caution { margin: 0; padding: 1mm 3mm; border: .6mm solid #000; font-size: 14pt; font-weight: 700; }
h2 { margin: 0; font: 20pt var(--font-heading); overflow-wrap: anywhere; }
.front :global(td) { font-size: 12pt; }
.front :global(.time) { font-size: 22pt; line-height: .9; }
.front :global(.accuracy) { padding: 0; background: none; }

.foot { display: grid; grid-template-columns: auto 1fr; gap: 6mm; align-items: start; break-inside: avoid; }
.work-print { position: relative; width: min(90mm, 75mm * var(--shape)); outline: .2mm solid #000; outline-offset: -.2mm; }
.work-print :global(canvas) { display: block; width: 100%; opacity: .55; }
.work-print svg { position: absolute; inset: 0; width: 100%; height: 100%; }
.blank { margin-top: 6mm; border-bottom: .2mm solid #000; }
