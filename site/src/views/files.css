/* A long list scrolls, so that the buttons stay in view. */
.losses { max-height: 30dvh; margin-block: 0 1rem; overflow-y: auto; overflow-wrap: anywhere }
.losses li { margin-block: 0.15rem }
