.binder { padding-top: 0.25rem }
.binder :global([role="tabpanel"]) { padding-top: 0.75rem }
