.traditions { gap: 0.25rem; outline: none }

.rows {
  grid-template-columns: repeat(auto-fill, minmax(min(21rem, 100%), 1fr));
  column-gap: 0.75rem;
}
