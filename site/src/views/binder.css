.binder { padding-top: 0.25rem }
.binder :global([role="tabpanel"]) { padding-top: 0.75rem }

/* A phone has room for all four only if the long names wrap. */
@media (max-width: 40rem) {
  .binder :global([role="tab"]) { flex: 0 1 auto; height: auto; white-space: normal }
}
