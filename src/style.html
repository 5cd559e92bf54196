<style>
  body { font: 16px/1.45 Georgia, serif; color: #222; max-width: 70rem; margin: 2rem auto; padding: 0 1rem }
  h1 { font-weight: normal; border-bottom: 1px solid #bbb; padding-bottom: .5rem }
  main { display: grid; grid-template-columns: repeat(auto-fill, minmax(19rem, 1fr)); gap: 2.5rem 2rem }
  figure { margin: 0; break-inside: avoid; overflow-wrap: anywhere }
  img { display: block; width: 100%; height: 20rem; object-fit: contain; background: #f3f1ec }
  figcaption p { margin: .3rem 0 }
  .category { font: .75rem sans-serif; letter-spacing: .06em; text-transform: uppercase; color: #666; margin-top: .7rem }
  .credit, footer { font-size: .85rem; color: #555 }
  footer { border-top: 1px solid #bbb; margin-top: 2.5rem }
  a { color: inherit }
</style>
