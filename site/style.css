@import "stet/look";

@palette { color: #b0452f; gray: warm }

:root {
  --font-heading: "Iowan Old Style", "Palatino Linotype", Palatino, Georgia, "Liberation Serif", serif;
  --font-sans: "Avenir Next", "Segoe UI", Helvetica, Arial, sans-serif;
  --font-size: 15px;
  --radius: 10px;
  --background: #f8f1e3;
  --foreground: #33262a;
  --muted-foreground: #6f5f57;
  --secondary: #efe3cb;
  --muted: #f1e8d5;
  --accent: #eadcc0;
  --card: #fffcf5;
  --border: #e3d6bd;
  --night: #262a48;
  --flame: #ffcb5c;
}

h1, h2, h3 { font-family: var(--font-heading); font-weight: 600; letter-spacing: -0.01em }

@media (prefers-reduced-motion: reduce) {
  *, ::before, ::after { animation: none !important; transition: none !important }
}
