@import "stet/look";

@palette { color: #e0263c; gray: cool }

:root {
  --font-prompter: ui-monospace, Menlo, Consolas, "DejaVu Sans Mono", monospace;
  --ink: #0a0e1a;
  --paper: #f6f3ea;
  --news-red: #d31f35;
  --amber: #ffc93c;
  --good: #5fe0a5;
  --bad: #ff6474;
  --rival: #5cb8ff;
  --dim: #9aa7c4;
}

body { background: var(--ink) }
dialog { background: #141d38 }
kbd kbd { border-color: var(--dim); color: var(--paper) }

@media (prefers-reduced-motion: reduce) {
  * { animation: none !important; transition: none !important }
}
