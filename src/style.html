<style>
  body { font-family: system-ui, sans-serif; color: #222; max-width: 64rem; margin: 2rem auto; padding: 0 1rem; }
  section { overflow-x: auto; }
  table { border-collapse: collapse; font-variant-numeric: tabular-nums; }
  th, td { padding: 0.35rem 0.7rem; border-bottom: 1px solid #ddd; white-space: nowrap; }
  th { border-bottom: 2px solid #222; }
  li { margin: 0.25rem 0; }
  .left { text-align: left; }
  .right { text-align: right; }
  .provisional { background: #fff4d6; }
</style>
