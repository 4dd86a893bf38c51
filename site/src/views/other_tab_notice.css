/* It stays in sight, since nothing is saved until it's answered. */
.at-odds { position: sticky; top: 0.5rem; z-index: 5 }
