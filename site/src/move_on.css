.move-on { max-width: 100%; height: auto; white-space: normal; overflow-wrap: anywhere }
/* On a phone it has a row to itself, and is tall enough to press in gloves. */
@media (width < 36rem) {
  .move-on { flex-basis: 100%; min-height: 3rem }
}
