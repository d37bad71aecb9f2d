.silence { grid-column: 1 / -1; margin: 0; padding: 0.25rem 0.6rem; background: #3d3560; color: #fff; font-size: 0.85rem; line-height: 1.3; text-align: center }

/* It lies over the sky or the top of the picture, so no button moves when it comes or goes. */
:global(.outdoors) .silence { position: fixed; inset: 0 0 auto }

@media (max-width: 44rem) and (orientation: portrait) {
  :global(aside) > .silence { position: fixed; inset: 0 0 auto; z-index: 3 }
}
