.finding {
  margin: 0;
  padding: 0.55rem 0.75rem;
  border-radius: 8px;
  overflow-wrap: anywhere;
}

.finding.success { background: var(--success-soft); color: var(--success); }
.finding.warning { background: var(--warning-soft); color: var(--warning); }
.finding.danger { background: var(--destructive-soft); color: var(--destructive); }

.contrast {
  display: flex;
  align-items: center;
  justify-content: space-between;
  gap: 0.5rem;
}

.contrast p { display: grid; margin: 0; font-size: 0.85rem; }
.contrast strong { font-size: 1.4rem; line-height: 1.2; }
