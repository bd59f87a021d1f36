form { gap: 10px }
h2 { margin: 0 0 4px }

.rival {
  display: flex;
  align-items: center;
  gap: 14px;
  width: 100%;
  padding: 10px 14px;
  border: 1px solid #ffffff20;
  border-radius: 12px;
  cursor: pointer;
}

.rival:has(:checked) { border-color: #f7c566; background: #f7c56614 }
.rival span { display: grid }
.rival b { font: 600 1.15rem/1.3 var(--font-heading) }
