figure { margin: 0; text-align: center }
svg {
  display: block;
  width: 10rem;
  border: 5px solid #39424a;
  border-radius: 50%;
  background: radial-gradient(#fbf8e6 45%, #d9dcb8);
}
figcaption { margin-top: 0.3rem; font-size: 0.75rem; color: var(--muted-foreground) }
.floc { fill: #a87c42c0; stroke: #6e4a26; stroke-width: 0.6 }
.filament { fill: none; stroke: #4c3a55; stroke-width: 1.1 }
