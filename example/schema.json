{
  "tables": {
    "companies": { "unique": [["domain"], ["tax_number"]] },
    "projects": { "references": { "company_id": "companies" }, "unique": [["company_id", "name"]] },
    "tags": { "references": { "project_id": "projects" }, "unique": [["project_id", "label"]] }
  }
}
