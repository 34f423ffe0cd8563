/* It's as high as the snippet's frame. */
.frame { max-height: 480px; overflow-y: auto; padding: 0.5rem; border: 1px dashed var(--border); border-radius: var(--radius) }
